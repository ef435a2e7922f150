<svg xmlns="http://www.w3.org/2000/svg" viewBox="0 0 20 20"><rect width="20" height="20" rx="4" fill="#1f1613"/><path d="M4 17V4H16V16H8V8H12V13" fill="none" stroke="#e08a50" stroke-width="2"/></svg>
