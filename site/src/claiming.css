.allowance strong { font-size: 2rem; line-height: 1 }
.players { --gap: 0.375rem; padding: 0 }
.players li { max-width: 100%; overflow-wrap: anywhere; white-space: normal }
