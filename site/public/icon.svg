<svg xmlns="http://www.w3.org/2000/svg" viewBox="0 0 32 32"><rect width="32" height="32" rx="7" fill="#24406e"/><path d="M9 14l5 5 9-11" fill="none" stroke="#fff" stroke-width="3" stroke-linecap="round" stroke-linejoin="round"/><path d="M8 25h16" stroke="#f0b24a" stroke-width="3" stroke-linecap="round"/></svg>
