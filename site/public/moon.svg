<svg xmlns="http://www.w3.org/2000/svg" viewBox="0 0 32 32"><rect width="32" height="32" rx="7" fill="#1d2347"/><path fill="#ffcf80" d="M15 5a11 11 0 1 0 12 14A9.5 9.5 0 0 1 15 5Z"/></svg>
