// Groups the catalog records that describe the same book.
