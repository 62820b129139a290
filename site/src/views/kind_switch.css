.kinds { display: flex; align-items: center; gap: 0.75rem }
.segmented { flex: none }
small { line-height: 1.2 }

/* The kind that's been fixed stays as easy to read as it was. */
button[aria-pressed="true"] { color: #12263a; background: var(--gold); opacity: 1 }
