# crawl-yield

A terminal monitor for a crawl that collects text. It follows the crawler's log, which has a line of JSON with a `url` and a `text` for each fetch.
