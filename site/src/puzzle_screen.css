.answer li { --reach: 0.8rem; align-items: baseline }
.marks { display: flex; flex-wrap: wrap; justify-content: end; gap: 0.25rem; max-width: 45% }
.marks .badge { white-space: normal }
