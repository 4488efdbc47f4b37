name,from,to,length_m,slope_percent,surface,curb_up_cm,curb_down_cm
Rua Primeiro de Dezembro,Rossio,Restauradores,190,2.6,paving,0,0
Avenida da Liberdade,Restauradores,Avenida,520,2.9,paving,2,2
Rua da Betesga,Rossio,Praça da Figueira,110,-0.9,paving,1,1
Rua Dom Duarte,Praça da Figueira,Martim Moniz,230,2.2,asphalt,2,0
Rua Áurea,Rossio,Rua do Ouro,180,-1.7,paving,0,0
Rua Áurea,Rua do Ouro,Praça do Comércio,470,-0.9,paving,2,2
Rua da Vitória,Rua do Ouro,Rua do Crucifixo,90,1.1,paving,0,0
Rua de Santa Justa,Rua do Ouro,Rua dos Fanqueiros,220,0.0,paving,1,1
Rua dos Fanqueiros,Praça da Figueira,Rua dos Fanqueiros,240,-0.8,calçada,2,2
Avenida Ribeira das Naus,Praça do Comércio,Ribeira das Naus,350,-0.3,concrete,0,0
Avenida Ribeira das Naus,Ribeira das Naus,Cais do Sodré,400,0.2,concrete,0,0
Avenida 24 de Julho,Cais do Sodré,Santos,900,0.1,asphalt,0,4
Rua de São Paulo,Cais do Sodré,São Paulo,260,0.4,calçada,2,2
Rua das Janelas Verdes,Santos,Janelas Verdes,420,4.3,paving,1,1
Rua da Alfândega,Praça do Comércio,Campo das Cebolas,380,0.0,paving,0,0
Rua do Terreiro do Trigo,Campo das Cebolas,Chafariz de Dentro,450,0.4,concrete,2,2
Rua do Carmo,Rossio,Rua Garrett,300,8.7,paving,0,0
Rua Garrett,Rua Garrett,Largo do Chiado,220,4.1,paving,0,0
Rua Serpa Pinto,Largo do Carmo,Largo do Chiado,210,1.4,paving,2,1
Calçada do Sacramento,Rua Garrett,Largo do Carmo,55,10.9,cobbles,0,0
Largo do Chiado,Largo do Chiado,Praça de Camões,80,2.5,paving,1,1
Rua do Alecrim,Praça de Camões,Cais do Sodré,520,-8.5,paving,0,2
Rua da Misericórdia,Praça de Camões,São Roque,290,4.1,paving,2,0
Rua de São Pedro de Alcântara,São Roque,São Pedro de Alcântara,170,3.5,paving,0,0
Rua Dom Pedro V,São Pedro de Alcântara,Príncipe Real,430,2.1,asphalt,1,1
Calçada da Glória,Restauradores,São Pedro de Alcântara,275,18.2,cobbles,0,0
Calçada do Duque,Rossio,São Roque,260,18.8,steps,0,0
Rua do Loreto,Praça de Camões,Santa Catarina,340,0.9,calçada,2,2
Rua da Bica,São Paulo,Santa Catarina,260,17.7,steps,0,0
Rua do Jasmim,Príncipe Real,Praça das Flores,280,-7.9,asphalt,0,0
Rua de São Marçal,Praça das Flores,São Bento,240,-7.5,asphalt,0,2
Avenida Dom Carlos I,São Bento,Santos,700,-4.3,paving,,
Largo Adelino Amaro da Costa,Rua da Madalena,Largo do Caldas,90,3.3,paving,0,0
Rua da Madalena,Largo do Caldas,Praça da Figueira,170,-9.4,calçada,0,0
Rua de Santo António da Sé,Rua da Madalena,Sé,260,,paving,1,1
Rua do Limoeiro,Sé,Portas do Sol,400,7.5,calçada,2,2
Rua de Bartolomeu de Gusmão,Costa do Castelo,Castelo,240,3.8,paving,0,0
Travessa de Santa Luzia,Costa do Castelo,Portas do Sol,310,-1.9,concrete,2,2
Rua de São Miguel,São Miguel,Chafariz de Dentro,380,-8.7,paving,0,0
Calçada da Graça,Portas do Sol,Graça,540,,paving,2,2
Rua dos Cavaleiros,Martim Moniz,Graça,560,11.8,calçada,3,3
