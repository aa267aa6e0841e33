/* In a table there's no room for a share's range beside it. */
@media print, (width > 48rem) {
  .side-share { display: block; line-height: 1.2; }
  .side-share > small { display: block; }
}

.change-range { width: 100%; }
