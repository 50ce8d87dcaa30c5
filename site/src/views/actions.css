.name { font-weight: 700 }
.new-control { display: grid; gap: 0.15rem }
.unmapped { display: flex; flex-wrap: wrap; align-items: center; gap: 0.5rem }
