.controls { display: flex; flex-wrap: wrap; gap: 8px 20px }
.row { --gap: 6px; flex-wrap: nowrap }
.play { width: 6.2em }
select { width: auto }
