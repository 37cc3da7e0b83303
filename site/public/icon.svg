<svg xmlns="http://www.w3.org/2000/svg" viewBox="0 0 36 36"><rect width="36" height="36" rx="6" fill="#e23d28"/><circle cx="18" cy="18" r="14" fill="#1d1a20"/><circle cx="18" cy="18" r="5.5" fill="#ffd45e"/><circle cx="18" cy="18" r="1.3" fill="#1d1a20"/></svg>
