# Fair Shares of Scarce Vials

An HTTP service on Postgres that divides a depot's limited vaccine stock among clinics.
