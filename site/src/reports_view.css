.reports { min-height: 24rem; scroll-margin-top: 0.75rem; }
.reports p { margin: 0.75rem 0; font-size: 0.85rem; }
.reports .totals { font-weight: 600; }
