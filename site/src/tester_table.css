.two-lines { display: grid }
