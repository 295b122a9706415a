<svg xmlns="http://www.w3.org/2000/svg" viewBox="0 0 32 32"><rect width="32" height="32" rx="7" fill="#e9cd96"/><g fill="#201813"><circle cx="16" cy="8.5" r="3"/><ellipse cx="16" cy="14.5" rx="2" ry="4"/><ellipse cx="16" cy="23" rx="4" ry="5.5"/></g><path d="M11 3l5 5 5-5M7 9l3 4h12l3-4M5 17l11-2 11 2M7 27l3-8 6-3 6 3 3 8" fill="none" stroke="#201813" stroke-width="1.3"/></svg>
