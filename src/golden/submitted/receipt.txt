Receipt for: Account
Reference:   46d03255-2e78-4ab9-a0c2-867a5f2bdc32
Submitted:   2027-01-08T00:22:05.311602Z
Seal:        34520a2fa75e2530e462ebbc22a302ab24ab9c12ab5d6958d240036440d03d50
