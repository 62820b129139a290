.name { flex: 1; color: #2a0618; background: var(--intake); border-color: transparent }
