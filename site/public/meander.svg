<svg xmlns="http://www.w3.org/2000/svg" viewBox="0 0 20 18" width="20" height="18"><path d="M0 17H20M3 17V3H17V13H8V8H13" fill="none" stroke="#8f4a26" stroke-width="2"/></svg>
