.list { max-height: 18rem; overflow-y: auto }
.number { padding-inline-end: 0.5rem; font-weight: 700 }
