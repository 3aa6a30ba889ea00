.visit { --row-columns: minmax(0, 1fr) minmax(0, 1fr); --row-padding: .6rem }
p { margin: 0 }
