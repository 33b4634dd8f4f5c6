<svg xmlns="http://www.w3.org/2000/svg" viewBox="0 0 32 32"><rect width="32" height="32" rx="7" fill="#1e2150"/><path d="M19 6a10.5 10.5 0 1 0 6.5 16A8.7 8.700 0 0 1 19 6Z" fill="#fbe38e"/></svg>
