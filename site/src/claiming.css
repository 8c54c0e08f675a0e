.allowance strong { font-size: 2rem; line-height: 1 }
