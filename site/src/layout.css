.account { display: flex; align-items: center; gap: 0.5rem; color: inherit; text-decoration: none }
.account span { max-width: 12rem; overflow: hidden; text-overflow: ellipsis; white-space: nowrap }
