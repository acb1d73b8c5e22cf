<svg xmlns="http://www.w3.org/2000/svg" viewBox="0 0 32 32"><rect width="32" height="32" rx="7" fill="#221f44"/><path d="M6 24L16 6 26 24" fill="none" stroke="#5fd4f4" stroke-width="2.5"/><rect x="3" y="22" width="26" height="5" rx="2.5" fill="#f6c453"/><circle cx="16" cy="7" r="3" fill="#fff"/></svg>
