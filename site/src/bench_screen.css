.gallery { display: grid; grid-template-columns: repeat(auto-fill, minmax(min(16rem, 100%), 1fr)); gap: 1rem; margin: 0; padding: 0; list-style: none }
.gallery > li { display: grid; margin: 0 }

.loose { max-width: none; --gap: 0.4rem }
