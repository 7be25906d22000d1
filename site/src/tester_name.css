/* It has a line of its own, and wraps, since two addresses may differ only at the end. */
.email { display: block; white-space: normal; overflow-wrap: anywhere }
