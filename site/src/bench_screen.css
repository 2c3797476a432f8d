.gallery { display: grid; grid-template-columns: repeat(auto-fill, minmax(min(16rem, 100%), 1fr)); gap: 1rem; margin: 0; padding: 0; list-style: none }
.gallery > li { display: grid; margin: 0 }
@media (min-width: 40rem) {
  .gallery > li:has(:global(.broad)) { grid-column: span 2 }
  .gallery > li:has(:global(.very-broad)) { grid-column: 1 / -1 }
}

.loose { max-width: none; --gap: 0.4rem }
