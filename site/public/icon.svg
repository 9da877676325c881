<svg xmlns="http://www.w3.org/2000/svg" viewBox="0 0 32 32"><rect x="5" y="15" width="22" height="15" rx="2" fill="#a8232f"/><rect x="3" y="10" width="26" height="7" rx="2" fill="#c9353f"/><path d="M16 30V10C8 11 7 2 12 3c3 1 4 7 4 7s1-6 4-7c5-1 4 8-4 7" fill="none" stroke="#e9b949" stroke-width="3"/></svg>
