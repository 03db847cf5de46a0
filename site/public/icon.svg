<svg xmlns="http://www.w3.org/2000/svg" viewBox="0 0 32 32"><path d="M0 16 8 2h16l8 14-8 14H8z" fill="#261c15"/><path d="M16 30q0-14 12-21" fill="none" stroke="#f0b84f" stroke-width="10"/></svg>
