.lawn { fill: light-dark(#dfe8d4, #1b2620) }
.mown { fill: light-dark(#ffffff24, #ffffff04) }
.tree { fill: light-dark(#8fb07f66, #3c5c4066) }
.key { fill: light-dark(#3f5040, #a9bba9); font-size: 1.5px; font-weight: 600; text-anchor: middle }

@media screen and (max-width: 36rem) {
  .key.large { font-size: 2.6px }
}
