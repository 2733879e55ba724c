.paper { display: block; width: 100%; background: #fff }
.caption { fill: #2563c9; font-family: Helvetica, Arial, sans-serif }

@media screen {
  .paper { background: #fffdf7 }
  .ink { stroke: #211d19; filter: drop-shadow(3px 4px 2px rgb(70 50 20 / 0.35)) }
}
