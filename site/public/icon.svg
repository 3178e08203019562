<svg xmlns="http://www.w3.org/2000/svg" viewBox="0 0 32 32"><rect width="32" height="32" rx="8" fill="#a8482a"/><path d="M16 6 5 16h3v10h6v-7h4v7h6V16h3z" fill="#fff"/></svg>
