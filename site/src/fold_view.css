.picker :global(h2 + p) { font-family: var(--serif); overflow-wrap: anywhere; }
.picker :global([role="listbox"]) { max-height: min(24rem, 50dvh); overflow-y: auto; }
.picker :global([role="option"]) { padding-block: 0.3rem; white-space: normal; overflow-wrap: anywhere; }
