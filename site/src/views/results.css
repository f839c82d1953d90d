.results { display: flex; flex-direction: column; height: 100% }
header { display: flex; flex-wrap: wrap; align-items: center; gap: 0 16px; min-height: 42px; padding: 0 14px }
.verdict { flex: 1; margin: 0; text-align: center }

@media (max-width: 760px) {
  header { justify-content: space-between }
  .verdict { flex-basis: 100%; order: 1; margin: 8px 0; text-align: start }
}

.content { flex: 1; min-height: 0; margin: 0; padding: 6px 14px 14px; overflow: auto }
.samples { display: flex; flex-wrap: wrap; align-items: start; gap: 10px }
header :global([role="tablist"]) { flex: none; margin: 0; border: 0; box-shadow: none }
