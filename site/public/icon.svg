<svg xmlns="http://www.w3.org/2000/svg" viewBox="0 0 32 32"><rect width="32" height="32" rx="6" fill="#2b2320"/><path d="M4 9l8-3h8l4 3-4 3h-8z" fill="#93acec"/><path d="M8 16l5-3h7l8 3-8 3h-7z" fill="#6fbdb8"/><path d="M4 23l4-3h9l9 3-9 3H8z" fill="#d9b45b"/></svg>
