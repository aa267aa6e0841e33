/* In a table there's no room for a share's range beside it. */
@media (width >= 40rem) {
  .side-share { display: block; line-height: 1.2; }
  .side-share > small { display: block; }
}
