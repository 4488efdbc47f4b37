name,from,to,rise_m
Elevador de Santa Justa,Rua do Ouro,Largo do Carmo,35
Elevador do Chiado,Rua do Crucifixo,Rua Garrett,28
Elevador da Baixa,Rua dos Fanqueiros,Rua da Madalena,15
Elevador do Castelo,Largo do Caldas,Costa do Castelo,35
Elevador de Santa Luzia,São Miguel,Portas do Sol,16
