# Staff directory snapshot sync

An HTTP service that keeps a company directory up to date from full staff lists.
