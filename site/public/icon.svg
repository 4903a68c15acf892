<svg xmlns="http://www.w3.org/2000/svg" viewBox="0 0 44 44"><rect x="7" y="1" width="30" height="42" rx="4" fill="#e9bc6a"/><path d="M22 8l7 11H15zM7 31h30v6H7z" fill="#0b1029"/></svg>
