boing
whoosh
boing
whoosh
