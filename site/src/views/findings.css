.finding, .also-in { overflow-wrap: anywhere }
.neglected { display: flex; flex-wrap: wrap; align-items: center; gap: 6px }
.neglected button { display: block; max-width: 14rem; overflow: hidden; text-overflow: ellipsis }
