.toolbar { display: flex; align-items: center; margin-inline-start: auto; }
.new { margin-inline-start: 0.6rem; }
