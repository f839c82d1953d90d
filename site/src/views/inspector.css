aside { padding: 14px 16px; overflow-y: auto; border-left: 1px solid var(--border); outline: none }
