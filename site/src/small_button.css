button { padding: 0; border-radius: 50% }
button:disabled { opacity: 0.35 }
