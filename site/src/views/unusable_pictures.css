.alert { display: grid; gap: 0.4rem; overflow-wrap: anywhere }
p, ul { margin: 0 }
