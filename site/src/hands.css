.hands {
  --skin: light-dark(#f6dcc9, #b79a86);
  display: grid; grid-template-columns: repeat(auto-fit, minmax(min(100%, 13rem), 1fr));
  justify-items: center; gap: .75rem;
}
.hand { --outward: 1; position: relative; width: 100%; max-width: 17rem; aspect-ratio: 1 / .95 }

/* The right hand is the left one in a mirror. */
.hand.right { --outward: -1; direction: rtl }

.palm {
  position: absolute; inset-inline-start: 8.5%; top: 54%; bottom: 0; width: 61%;
  display: grid; place-items: center; border-radius: 8% 8% 38% 38% / 8% 8% 70% 70%;
  background: var(--skin); color: #54392b; font-size: .75rem; letter-spacing: .14em; text-transform: uppercase;
}
.finger {
  position: absolute; display: block; width: 14.5%; border-radius: 99px; background: var(--skin);
  rotate: calc(var(--lean) * var(--outward)); transform-origin: 50% 90%;
}
.left_little, .right_little { --lean: -10deg; inset-inline-start: 9%; top: 25%; height: 47% }
.left_ring, .right_ring { --lean: -4deg; inset-inline-start: 23.5%; top: 9%; height: 60% }
.left_middle, .right_middle { --lean: 0deg; inset-inline-start: 39%; top: 2%; height: 66% }
.left_index, .right_index { --lean: 5deg; inset-inline-start: 54.8%; top: 9%; height: 60% }
.left_thumb, .right_thumb { --lean: 40deg; inset-inline-start: 51%; top: 37%; height: 55%; width: 16.5% }

.nail, .swatch {
  display: grid; place-items: center; aspect-ratio: 1 / 1.5;
  border-radius: 50% 50% 44% 44% / 58% 58% 32% 32%;
  background: radial-gradient(16% 26% at 28% 28%, #fff9, transparent), var(--polish);
  color: white; font-size: .8rem; font-weight: 600; text-transform: uppercase;
}
.nail { position: absolute; top: -.2rem; left: 15%; width: 70%; transition: scale .15s, opacity .15s }
.swatch { flex: none; width: 1.4rem }
.polish-0 { --polish: #c2456f }
.polish-1 { --polish: #1f7f7a }
.polish-2 { --polish: #7156b8 }
.polish-3 { --polish: #a66a0c }
.polish-4 { --polish: #2f69b3 }
.polish-5 { --polish: #5c7a29 }

/* A checkbox covers its finger unseen, and the finger shows its state. */
.finger :global(input) { position: absolute; inset: 0; z-index: 1; width: 100%; height: 100%; margin: 0; opacity: 0; cursor: pointer }
.tick {
  position: absolute; top: 0; left: 50%; translate: -50% 0; margin-top: 118%;
  display: none; place-items: center; width: 1.25rem; height: 1.25rem;
  border: 1.5px solid #8a6552; border-radius: 50%; background: #fff7; color: transparent; font-size: .75rem; line-height: 1;
}
:global(input) ~ .tick { display: grid }
:global(input:checked) ~ .tick { border-color: #2b1a21; background: #2b1a21; color: white }
:global(input:checked) ~ .nail { scale: 1.1; box-shadow: 0 0 0 2px white, 0 0 0 4px #2b1a21 }
:global(input:focus-visible) ~ .tick { outline: 2px solid #2b1a21; outline-offset: 2px }
