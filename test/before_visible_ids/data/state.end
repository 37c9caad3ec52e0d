
339479329 4501 6 2 3502
