.book-menu { display: grid; gap: 0.15rem; }
.book-menu p { margin-bottom: 0.4rem; font-size: 0.85rem; }
.book-menu :global(button) { justify-content: start; }
