/* A printout has the map, and under it whichever findings are open. */
@media print {
  .app { display: block; height: auto; print-color-adjust: exact }
  .app :is(.overlay, .score, .limit, [role="tablist"], button:not(.link)) { display: none }
  .stage { height: 16cm }
  .findings { display: block; border: 0 }
  .findings-body { grid-template-columns: 1fr 1fr; padding-inline: 0; overflow: visible }
  .findings-body > :not(.sign-entry) { grid-column: 1 / -1 }
}
