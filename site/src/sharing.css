.stack { --gap: 0.7rem }
h2 { font-size: 1.35rem }
input { text-overflow: ellipsis }
