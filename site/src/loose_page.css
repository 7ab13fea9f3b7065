/* It has no binding, and so no shadow from one. */
.book.is-loose { border-left: 0; border-radius: 6px; --binding-shadow: none }
