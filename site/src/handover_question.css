.handover { white-space: normal; overflow-wrap: anywhere }

/* The desk's buttons are at the end of their rows, so a second press in the same place can't land on an answer. */
.handover .row { justify-content: start }
