.years { margin: 0 }
.year { padding: 0 }
