.faint { opacity: 0.17; --chalk-animation: none; }

/* You get as far as drawing it, and then your hand stops. */
.refused { opacity: 0.55; filter: grayscale(0.85); animation: falter 1.8s; }
@keyframes falter { 0%, 65% { opacity: 1; filter: none; } }

.thumbnail { display: block; width: 100%; border-radius: 0.6rem; background: var(--wall); --chalk-animation: none; --chalk-width: 6; }
.thumbnail .mural { filter: none; }
