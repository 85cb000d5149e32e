.unread { display: flex; flex-wrap: wrap; gap: 0.5rem; align-items: center; margin-top: 0.75rem; }
.unread p { flex: 1 1 24rem; margin: 0; }
