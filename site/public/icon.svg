<svg xmlns="http://www.w3.org/2000/svg" viewBox="0 0 32 32"><rect width="32" height="32" rx="8" fill="#c8401f"/><path d="M9 6h14v20l-3.5-2.5L16 26l-3.5-2.5L9 26z" fill="#fff"/><path d="M12 12h8M12 17h5" stroke="#c8401f" stroke-width="2" stroke-linecap="round"/></svg>
