.offers { white-space: nowrap }
