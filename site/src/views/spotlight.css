.spotlight { stroke: light-dark(#f7dc5c, #8a7420); stroke-width: 10; opacity: 0.6 }
