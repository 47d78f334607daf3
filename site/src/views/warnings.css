.unreadable { display: flex; flex-wrap: wrap; align-items: center; gap: 0.5rem 1rem; }
.unreadable p { margin: 0; }
