#linking-table, .kept { padding-top: 10px; border-top: 1px solid var(--border) }
#linking-table { display: grid; gap: 10px; scroll-margin-bottom: 14px }
#box-warning, .kept { font-size: 12.5px }
