// Compares the mail about wins with a plain model of the ticket's rules, through random
// corrections, outages, restarts and changes of mind.
import server/scenarios { move_clock, set_peer, start, wait }
import ../helpers/accounts { set_mail }
import ../helpers/mailbox { collect, told }
import ../helpers/regulars { Holder, on_monday }

type Index = Int where 0 <= it <= 3

// A turn takes six minutes, so wins have to stand for two.
type Act = nothing | correct(Index, Holder) | switch_anns_mail | switch_relay | restart
data Turn { first: Act, second: Act }

const prizes: List<Text> = ["Tape", "Wrench", "Cutter", "Torch"]

type Wins = List<(Int, List<Text>)>

data Player {
  holder: Holder,
  wants_mail: Bool = true,
  wins: Wins = [],
  turns_unchanged: Int = 0,
  has_missed_them: Bool = false,
  last_mailed: Wins = [],
  inbox: List<Text> = [],
}

fn Player.follow(edit self, quarters: [Holder]) {
  var wins: Wins = [], pot = List<Text>()
  for i, holder in quarters {
    pot.push(prizes[i])
    if holder == @holder { wins.push((i + 1, pot)) }
    if holder is not :nobody { pot.clear() }
  }

  if wins != @wins {
    self = Player { ..self, wins, turns_unchanged: 0, has_missed_them: false }
  }
}

fn Player.end_turn(edit self, is_relay_up: Bool) {
  @turns_unchanged += 1
  if @turns_unchanged < 2 { return }
  if not @wants_mail { @has_missed_them = true }
  if @has_missed_them or not is_relay_up or @wins == @last_mailed { return }

  var lost = "", listed = ""
  for i, prize in prizes {
    if @last_mailed.any(won => won.1.has(prize)) and not @wins.any(won => won.1.has(prize)) {
      lost += "{prize}, the Q{i + 1} prize, is no longer yours. "
    }
  }

  for (quarter, won) in @wins { listed += "Q{quarter}: {won.join(" and ")} " }
  left = if listed == "" { " no prize in this game." } else { ": {listed}{collect}" }
  correction = "Sorry, the score was corrected. {lost}You now have{left}"
  @inbox.push(if lost == "" { "You won! {listed}{collect}" } else { correction })
  @last_mailed = @wins
}

test "the mail about wins is just what a plain model sends" (turns: [Turn; 8]) with scenarios {
  set_time_limit(5m)
  on_monday((shop, since) => {
    var quarters: List<Holder> = [:ann, :nobody, :ann, :bo], is_relay_up = true
    var players = [Player { holder: :ann }, Player { holder: :bo }]
    for _ in 0..4 { shop.end_on(quarters.map(holder => holder.square)) }
    for edit player in players { player.follow(quarters) }

    for turn in turns {
      for act in [turn.first, turn.second] {
        match act {
          :nothing => {}
          :correct(i, holder) => {
            quarters[i] = holder
            shop.land_on(quarters.map(it => it.square))
            for edit player in players { player.follow(quarters) }
          }
          :switch_anns_mail => {
            edit ann = players[0]
            ann.wants_mail = not ann.wants_mail
            if ann.turns_unchanged >= 2 { ann.has_missed_them = true }
            set_mail(shop.ann, ann.wants_mail)
          }
          :switch_relay => is_relay_up = not is_relay_up
          :restart => start([])
        }
      }

      set_peer("smtp", if is_relay_up { :ok } else { :down }, optional: true)
      move_clock(5m)
      wait(1m)
      for edit player in players {
        player.end_turn(is_relay_up)
        expect told(player.holder.name, shop.game_id, since) == player.inbox
      }
    }
  })
}
