// The cells that the staff's tables share.
import locale

// `contact` is their address, and may have their phone number after it.
pub view PersonCell(name: Str, contact: Str) {
  <span class="two-lines"><strong>{name}</strong> <small class="email">{contact}</small></span>
}

pub view GameCell(game_id: Text, label: Str, kickoff: Moment) {
  <span class="two-lines">
    <a href="/games/{game_id}">{label}</a>
    <small>{locale.moment_date(kickoff)}</small>
  </span>
}
