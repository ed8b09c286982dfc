@media screen and (min-width: 42rem) {
  .outfits { padding-block: 0.35rem }
}
