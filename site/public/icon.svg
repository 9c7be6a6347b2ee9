<svg xmlns="http://www.w3.org/2000/svg" viewBox="0 0 32 32"><rect width="32" height="32" rx="7" fill="#1f6b4f"/><path d="M4 25 13 7l5 10 3-4 7 12Z" fill="#f7f3ea"/></svg>
