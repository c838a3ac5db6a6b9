.stop-lists {
  display: grid;
  grid-template-columns: repeat(auto-fit, minmax(min(100%, 580px), 1fr));
  gap: 14px;
}

.stop-list, .unserved {
  break-inside: avoid;

  h3, p { margin: 0 }
  h3 { font-size: 1.1rem }
}

.stop-list {
  header { margin-bottom: 8px }
  td { white-space: nowrap }
  td.riders { width: 100%; white-space: normal }
}

.unserved {
  border-color: var(--bad);

  ul { display: flex; flex-wrap: wrap; gap: 8px 32px; margin: 10px 0 0; padding: 0; list-style: none }
  li { margin: 0 }
}

@media print {
  :root { --paper: white !important }
  .screen-only { display: none !important }
}
