.melody { font-size: 1.5rem }
.card p { margin: 0 }
