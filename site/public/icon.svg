<svg xmlns="http://www.w3.org/2000/svg" viewBox="0 0 32 32"><rect width="32" height="32" rx="7" fill="#0a7366"/><path d="M16 10 6 7v16l10 3z" fill="#fff"/><path d="m16 10 10-3v16l-10 3z" fill="#ffc83d"/></svg>
